{
  "themes": [
    {"name": "Character Death", "synonyms": ["Death", "CD"]},
    {"name": "Peril at Sea"},
    {"name": "Drowning", "broader": ["Character Death", "Peril at Sea"]},
    {"name": "Lost Overboard", "synonyms": ["Man Overboard"], "broader": ["Drowning"]},
    {"name": "Canon Divergence", "synonyms": ["CD"]},
    {"name": "Fluff"},
    {"name": "Baking", "broader": ["Fluff"]},
    {"name": "Hurt/Comfort", "synonyms": ["H/C"]}
  ]
}
