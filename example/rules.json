{
  "bearing": [
    {"attribute": "bore", "must": "fit_within", "unit": "mm"},
    {"attribute": "outside", "must": "fit_within", "unit": "mm"},
    {"attribute": "width", "must": "fit_within", "unit": "mm"},
    {"attribute": "closure", "must": "equal"},
    {"attribute": "load", "must": "meet_or_exceed", "unit": "kN", "at": "20 to 150 C"},
    {"attribute": "speed", "must": "meet_or_exceed", "unit": "rpm", "required": false}
  ],
  "seal": [
    {"attribute": "bore", "must": "fit_within", "unit": "mm"},
    {"attribute": "outside", "must": "fit_within", "unit": "mm"},
    {"attribute": "width", "must": "fit_within", "unit": "mm"},
    {"attribute": "material", "must": "equal"},
    {"attribute": "temperature", "must": "cover", "unit": "C"},
    {"attribute": "pressure", "must": "meet_or_exceed", "unit": "bar"}
  ]
}
