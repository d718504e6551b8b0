{
  "theirs": {
    "part": "Part No",
    "family": {"column": "Type", "synonyms": {"Ball bearing": "bearing", "Oil seal": "seal"}},
    "thousands_mark": ",",
    "attributes": {
      "bore": {"patterns": ["{ID} {ID tol}", "{ID}"], "unit": "in"},
      "outside": {"patterns": ["{OD} {OD tol}", "{OD}"], "unit": "in"},
      "width": {"column": "Width", "unit": "in", "general_tolerance": "±0.01 in"},
      "closure": {"column": "Closure", "synonyms": {"-": "open", "DD": "2RS"}},
      "load": {"column": "Load", "unit": "lbf", "derating": "1 @ -20 to 250 F; 0.9 @ 350 F"},
      "speed": {"column": "Max RPM", "unit": "rpm"},
      "material": {"column": "Compound", "synonyms": {"Buna-N": "NBR", "Viton": "FKM"}},
      "temperature": {"patterns": ["{Min F} to {Max F}"], "unit": "F"},
      "pressure": {"patterns": ["{PSI 68F} @ 68 F; {PSI 212F} @ 212 F"], "unit": "psi"}
    }
  },
  "ours": {
    "part": "sku",
    "family": {"column": "family"},
    "attributes": {
      "bore": {"column": "d", "unit": "mm"},
      "outside": {"column": "D", "unit": "mm"},
      "width": {"column": "B", "unit": "mm"},
      "closure": {"column": "closure"},
      "load": {"column": "C", "unit": "kN", "derating": "1 @ -30 to 150 C; 0.9 @ 200 C"},
      "speed": {"column": "n", "unit": "rpm"},
      "material": {"column": "material"},
      "temperature": {"column": "temperature", "unit": "C"},
      "pressure": {"column": "pressure", "unit": "bar"}
    }
  }
}
