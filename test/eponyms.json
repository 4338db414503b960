{
  "fandoms": [
    {"name": "Merlin", "characters": [{"name": "Merlin"}, {"name": "Arthur"}]},
    {"name": "Angel"},
    {"name": "Rizzoli & Isles", "characters": [{"name": "Rizzoli"}, {"name": "Isles"}]},
    {"name": "The Slayer", "synonyms": ["Buffy"], "characters": [{"name": "Buffy"}]}
  ],
  "themes": [{"name": "Angel"}]
}
