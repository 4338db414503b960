{
  "fandoms": [
    {
      "name": "Gothic",
      "characters": [
        {"name": "Jekyll/Hyde", "synonyms": ["Jekyll", "Hyde"]},
        {"name": "Mina"},
        {"name": "Lucy", "synonyms": ["Miss Westenra"]},
        {"name": "Salt & Pepper", "synonyms": ["Twins"]},
        {"name": "Vlad/Dracula", "synonyms": ["V/D", "Stranger", "Vlad", "Count"]},
        {"name": "Happy :)"},
        {"name": "Sad :(", "synonyms": ["Sad", "Stranger"]}
      ]
    },
    {
      "name": "League",
      "characters": [{"name": "Vlad"}, {"name": "Lucy/Mina"}, {"name": "Cloak"}, {"name": "Dagger"}]
    }
  ],
  "themes": [{"name": "Jekyll/Lucy"}, {"name": "Cloak & Dagger"}]
}
