{
  "fandoms": [
    {"name": "HL", "characters": [{"name": "Sam"}, {"name": "Mira"}]},
    {"name": "Starfall", "characters": [{"name": "Sam"}, {"name": "Mira"}]},
    {"name": "Moon"}
  ],
  "relationships": [{"name": "Sam (HL)/Mira (HL)", "synonyms": ["Sam/Mira", "Sam/Doc", "Samira"]}]
}
