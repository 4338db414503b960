{
  "fandoms": [
    {"name": "A", "characters": [{"name": "Sam"}, {"name": "Jo"}]},
    {"name": "B", "characters": [{"name": "Sam"}, {"name": "Vega"}, {"name": "Kit"}]},
    {"name": "C", "characters": [{"name": "Sam"}]},
    {"name": "D", "characters": [{"name": "Zed"}, {"name": "Kit"}]}
  ],
  "relationships": [{"name": "Sam (A)/Vega", "synonyms": ["Sam/Vega", "Samega", "Sam/Doc"]}]
}
