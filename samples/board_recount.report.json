{
  "title": null,
  "candidates": {
    "A": "Ada",
    "B": "Bo",
    "C": "Cy",
    "D": "Dev",
    "E": "Eve",
    "F": "Fay"
  },
  "tie_rule": "backwards",
  "lot": [
    "B",
    "C",
    "A",
    "D",
    "E",
    "F"
  ],
  "seats": 3,
  "quota": 10,
  "cast": 40,
  "invalid": {
    "blank": 0,
    "repeated_candidate": 0,
    "unknown_mark": 0
  },
  "withdrawals": [
    {
      "candidate": "F",
      "ballots": 5,
      "votes": 5.00000,
      "to": {
        "A": 1.00000
      },
      "exhausted": 4.00000,
      "lost": 0.00000
    }
  ],
  "rounds": [
    {
      "round": 1,
      "votes": {
        "A": 9.00000,
        "B": 8.00000,
        "C": 7.00000,
        "D": 7.00000,
        "E": 5.00000
      },
      "active": 36.00000,
      "exhausted": 4.00000,
      "invalid": 0.00000,
      "elected": [],
      "tie": null,
      "surplus": null,
      "eliminated": {
        "candidate": "E",
        "ballots": 5,
        "votes": 5.00000,
        "to": {
          "A": 2.00000,
          "B": 3.00000
        },
        "exhausted": 0.00000,
        "lost": 0.00000
      }
    },
    {
      "round": 2,
      "votes": {
        "A": 11.00000,
        "B": 11.00000,
        "C": 7.00000,
        "D": 7.00000
      },
      "active": 36.00000,
      "exhausted": 4.00000,
      "invalid": 0.00000,
      "elected": [
        "A",
        "B"
      ],
      "tie": {
        "between": [
          "A",
          "B"
        ],
        "comparisons": [
          {
            "round": 1,
            "most": [
              "A"
            ]
          }
        ],
        "by_lot": false
      },
      "surplus": {
        "candidate": "A",
        "ballots": 11,
        "votes": 1.00000,
        "to": {
          "C": 0.81810
        },
        "exhausted": 0.18180,
        "lost": 0.00010
      },
      "eliminated": null
    },
    {
      "round": 3,
      "votes": {
        "A": 10.00000,
        "B": 11.00000,
        "C": 7.81810,
        "D": 7.00000
      },
      "active": 35.81810,
      "exhausted": 4.18190,
      "invalid": 0.00000,
      "elected": [],
      "tie": null,
      "surplus": {
        "candidate": "B",
        "ballots": 11,
        "votes": 1.00000,
        "to": {
          "D": 0.81810
        },
        "exhausted": 0.18180,
        "lost": 0.00010
      },
      "eliminated": null
    },
    {
      "round": 4,
      "votes": {
        "A": 10.00000,
        "B": 10.00000,
        "C": 7.81810,
        "D": 7.81810
      },
      "active": 35.63620,
      "exhausted": 4.36380,
      "invalid": 0.00000,
      "elected": [],
      "tie": {
        "between": [
          "C",
          "D"
        ],
        "comparisons": [
          {
            "round": 3,
            "fewest": [
              "D"
            ]
          }
        ],
        "by_lot": false
      },
      "surplus": null,
      "eliminated": {
        "candidate": "D",
        "ballots": 16,
        "votes": 7.81810,
        "to": {},
        "exhausted": 7.81810,
        "lost": 0.00000
      }
    },
    {
      "round": 5,
      "votes": {
        "A": 10.00000,
        "B": 10.00000,
        "C": 7.81810
      },
      "active": 27.81810,
      "exhausted": 12.18190,
      "invalid": 0.00000,
      "elected": [
        "C"
      ],
      "tie": null,
      "surplus": null,
      "eliminated": null
    }
  ],
  "winners": [
    "A",
    "B",
    "C"
  ]
}
