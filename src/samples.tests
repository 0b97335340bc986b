// What several test files share.
import json
import ./plant { Plant }

//   outside - lobby =gowning= hall - packing
//                              |
//                           =inner=
//                              |
//                           assembly - testing
pub const plant_json = """
  \{
    "rooms": \{
      "lobby": \{"grade": "unclassified", "capacity": 10},
      "hall": \{"grade": "iso8", "capacity": 3},
      "packing": \{"grade": "iso8", "capacity": 4},
      "assembly": \{"grade": "iso7", "capacity": 4},
      "testing": \{"grade": "iso7", "capacity": 1}
    },
    "doors": [
      \{"from": "outside", "to": "lobby"},
      \{"from": "hall", "to": "packing"},
      \{"from": "assembly", "to": "testing"}
    ],
    "airlocks": \{
      "gowning": \{"from": "lobby", "to": "hall", "capacity": 2, "cart_capacity": 2, "change_minutes": 4},
      "inner": \{"from": "hall", "to": "assembly", "capacity": 1, "cart_capacity": 1, "change_minutes": 6}
    },
    "garments": \{"iso8": ["smock", "gloves"], "iso7": ["coverall", "gloves"]}
  }
  """

pub fn sample_plant() -> Plant { json.decode<Plant>(plant_json) }
