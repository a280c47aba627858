{
  "title": "Allotment Society chair, 2027",
  "candidates": {
    "A": "Ada Okafor",
    "B": "Bo Lindqvist",
    "C": "Chloé Marin",
    "D": "Dev Rao"
  },
  "tie_rule": "backwards",
  "lot": [
    "B",
    "D",
    "A",
    "C"
  ],
  "cast": 16,
  "invalid": {
    "blank": 1,
    "repeated_candidate": 1,
    "unknown_mark": 1
  },
  "withdrawals": [],
  "rounds": [
    {
      "round": 1,
      "votes": {
        "A": 5,
        "B": 4,
        "C": 3,
        "D": 1
      },
      "active": 13,
      "exhausted": 0,
      "invalid": 3,
      "majority": 7,
      "elected": null,
      "tie": null,
      "eliminated": {
        "candidate": "D",
        "ballots": 1,
        "to": {
          "C": 1
        },
        "exhausted": 0
      }
    },
    {
      "round": 2,
      "votes": {
        "A": 5,
        "B": 4,
        "C": 4
      },
      "active": 13,
      "exhausted": 0,
      "invalid": 3,
      "majority": 7,
      "elected": null,
      "tie": {
        "between": [
          "B",
          "C"
        ],
        "comparisons": [
          {
            "round": 1,
            "fewest": [
              "C"
            ]
          }
        ],
        "by_lot": false
      },
      "eliminated": {
        "candidate": "C",
        "ballots": 4,
        "to": {
          "B": 3
        },
        "exhausted": 1
      }
    },
    {
      "round": 3,
      "votes": {
        "A": 5,
        "B": 7
      },
      "active": 12,
      "exhausted": 1,
      "invalid": 3,
      "majority": 7,
      "elected": "B",
      "tie": null,
      "eliminated": null
    }
  ],
  "winner": "B"
}
