{
  "switches": ["core-1", "core-2", "icu-1", "icu-2", "theatre-1", "theatre-2", "lab-1", "office-1"],
  "cores": ["core-1", "core-2"],
  "links": {
    "backbone": ["core-1", "core-2"],
    "icu-north": ["core-1", "icu-1"],
    "icu-south": ["core-2", "icu-2"],
    "theatre-north": ["core-1", "theatre-1"],
    "theatre-south": ["core-2", "theatre-2"],
    "lab-north": ["lab-1", "theatre-1"],
    "lab-south": ["lab-1", "theatre-2"],
    "office": ["core-1", "office-1"]
  },
  "critical_areas": {
    "icu": ["icu-1", "icu-2"],
    "theatres": ["theatre-1", "theatre-2"],
    "lab": ["lab-1"]
  }
}
