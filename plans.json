{
  "intersections": [
    {
      "name": "elm-oak",
      "phases": [
        {
          "name": "elm",
          "min_green": 15, "extension": 2, "max_green": 45, "yellow": 4, "red_clearance": 2,
          "movements": [
            { "name": "elm-east", "service": "recall" },
            { "name": "elm-west", "service": "recall" },
            { "name": "elm-walk", "service": "on_call", "crosswalk": { "walk": 7, "clearance": 11 } }
          ]
        },
        {
          "name": "turn",
          "min_green": 5, "extension": 2, "max_green": 12, "yellow": 3, "red_clearance": 1,
          "movements": [
            { "name": "elm-left", "service": "on_call" }
          ]
        },
        {
          "name": "oak",
          "min_green": 8, "extension": 2.5, "max_green": 20, "yellow": 3.5, "red_clearance": 2,
          "movements": [
            { "name": "oak-north", "service": "on_call" },
            { "name": "oak-south", "service": "with_phase" },
            { "name": "oak-walk", "service": "on_call", "crosswalk": { "walk": 7, "clearance": 17 } }
          ]
        }
      ],
      "patterns": [
        {
          "name": "am", "cycle": 100, "coordinated": "elm",
          "splits": { "elm": 56, "turn": 14, "oak": 30 }
        }
      ]
    }
  ]
}
