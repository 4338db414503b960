[
  {"writer": "Quill", "recipient": "Juniper", "words": 2400, "title": "The Long Tide",
   "fandoms": ["HL"], "tags": ["Jo/Mira/Sam", "Baking"]},
  {"writer": "Wren", "recipient": "Quill", "words": 1800,
   "fandoms": ["HL"], "tags": ["Samira", "Jo", "H/C", "Drowning"]},
  {"writer": "Juniper", "recipient": "Wren", "words": 1200,
   "fandoms": ["Starfall", "HL"], "tags": ["Vega & Sam"]}
]
