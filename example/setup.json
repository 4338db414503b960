{
  "min_words": 1000,
  "hierarchy": {
    "fandoms": [
      {
        "name": "Harbor Lights",
        "synonyms": ["HL"],
        "characters": [
          {"name": "Sam Reyes", "synonyms": ["Sam"]},
          {"name": "Mira Holt", "synonyms": ["Mira"]},
          {"name": "Jo"}
        ]
      },
      {"name": "Starfall", "characters": [{"name": "Sam"}, {"name": "Vega"}]}
    ],
    "relationships": [{"name": "Sam Reyes/Mira Holt", "synonyms": ["Samira"]}],
    "themes": [
      {"name": "Character Death"},
      {"name": "Drowning", "broader": ["Character Death"]},
      {"name": "Fluff"},
      {"name": "Baking", "broader": ["Fluff"]},
      {"name": "Hurt/Comfort", "synonyms": ["H/C"]},
      {"name": "Romance"}
    ]
  },
  "recipients": [
    {
      "name": "Juniper",
      "requests": [{"fandoms": ["Harbor Lights"], "tags": ["Sam/Mira/Jo", "Fluff"]}],
      "unwanted": ["Character Death", "Vega", "Sam & Jo"]
    },
    {
      "name": "Quill",
      "requests": [
        {"fandoms": ["Harbor Lights"], "tags": ["Sam & Mira", "Hurt/Comfort"]},
        {"fandoms": ["Harbor Lights"], "tags": ["Jo", "Baking"], "unwanted": ["Sam/Mira"]}
      ],
      "unwanted": ["Character Death"]
    },
    {
      "name": "Wren",
      "requests": [{"fandoms": ["Starfall"], "tags": ["Sam & Vega"]}],
      "unwanted": ["Romance"]
    }
  ]
}
