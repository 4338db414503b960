{
  "fandoms": [
    {
      "name": "Harbor Lights",
      "synonyms": ["HL", "The Show"],
      "characters": [
        {"name": "Sam Reyes", "synonyms": ["Sam"]},
        {"name": "Mira Holt", "synonyms": ["Mira", "Holt"]},
        {"name": "Ben Holt", "synonyms": ["Ben", "Holt"]},
        {"name": "Jo"}
      ]
    },
    {
      "name": "Starfall",
      "synonyms": ["The Show", "Fate/Stars & Dust"],
      "characters": [{"name": "Sam"}, {"name": "Starfall"}, {"name": "Death"}]
    }
  ],
  "relationships": [
    {"name": "Sam Reyes/Mira", "synonyms": ["Samira", "Captain/Doc", "The Flagship"]},
    {"name": "Sam (Starfall)/Starfall", "synonyms": ["The Flagship"]}
  ],
  "themes": [
    {"name": "Character Death", "synonyms": ["Death", "CD"]},
    {"name": "Peril at Sea"},
    {"name": "Drowning", "broader": ["Character Death", "Peril at Sea"]},
    {"name": "Lost Overboard", "synonyms": ["Man Overboard"], "broader": ["Drowning"]},
    {"name": "Canon Divergence", "synonyms": ["CD"]},
    {"name": "Love Story", "synonyms": ["Romance"]},
    {"name": "Fluff"},
    {"name": "Baking", "broader": ["Fluff"]},
    {"name": "Hurt/Comfort", "synonyms": ["H/C"]}
  ]
}
