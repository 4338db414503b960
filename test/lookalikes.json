{
  "fandoms": [
    {"name": "League", "characters": [{"name": "Jekyll/Hyde"}]},
    {
      "name": "Glass",
      "characters": [
        {"name": "Henry Jekyll", "synonyms": ["Jekyll"]},
        {"name": "Edward Hyde", "synonyms": ["Hyde"]},
        {"name": "Tyrone", "synonyms": ["Cloak"]},
        {"name": "Tandy", "synonyms": ["Dagger"]}
      ]
    },
    {"name": "Moon"}
  ],
  "themes": [{"name": "Romance"}, {"name": "Friendship"}, {"name": "Cloak & Dagger"}]
}
