{
  "mill": { "latitude": 48.178, "longitude": -2.754 },
  "nearby_km": 20,
  "feeds": [
    { "name": "dairy", "kg_per_m3": 650, "never_after": ["medicated piglet", "broiler"] },
    { "name": "pig", "kg_per_m3": 600, "never_after": ["medicated piglet"] },
    { "name": "layer", "kg_per_m3": 560, "never_after": ["medicated piglet", "broiler"] },
    { "name": "broiler", "kg_per_m3": 620, "never_after": ["medicated piglet"] },
    { "name": "medicated piglet", "kg_per_m3": 580, "never_after": ["broiler"] }
  ],
  "farms": [
    { "name": "GAEC des Chênes", "location": { "latitude": 48.277, "longitude": -2.835 } },
    { "name": "EARL Le Goff", "location": { "latitude": 48.234, "longitude": -2.732 } },
    { "name": "Kerbrat", "location": { "latitude": 48.302, "longitude": -2.701 } },
    { "name": "La Ville Neuve", "location": { "latitude": 48.066, "longitude": -2.963 } },
    { "name": "Pen ar Hoat", "location": { "latitude": 48.012, "longitude": -3.021 } }
  ],
  "trucks": [
    {
      "name": "Renault 26",
      "max_kg": 15000,
      "pipe_carried": ["broiler"],
      "compartments": [
        { "litres": 8000, "carried": ["dairy"] },
        { "litres": 6000, "carried": ["broiler"] },
        { "litres": 5000, "carried": ["pig"] },
        { "litres": 4000, "carried": ["medicated piglet"] },
        { "litres": 3000, "carried": [] }
      ]
    },
    {
      "name": "Iveco 19",
      "max_kg": 9500,
      "trips": 2,
      "pipe_carried": [],
      "compartments": [
        { "litres": 7000, "carried": ["pig"] },
        { "litres": 5500, "carried": ["broiler"] },
        { "litres": 3500, "carried": [] }
      ]
    }
  ]
}
