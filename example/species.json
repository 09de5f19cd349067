{
  "map": {"west": 300000, "south": 20000, "cell_meters": 100, "columns": 400, "rows": 300},
  "max_gap_minutes": 720,
  "max_speed_kmh": 15,
  "seasons": [
    {"name": "short-dry", "months": [1, 2]},
    {"name": "long-rains", "months": [3, 4, 5]},
    {"name": "long-dry", "months": [6, 7, 8, 9]},
    {"name": "short-rains", "months": [10, 11, 12]}
  ],
  "herds": [
    {"name": "herd-1", "species": "zebra", "head": 800},
    {"name": "herd-2", "species": "zebra", "head": 350},
    {"name": "herd-3", "species": "oryx", "head": 10},
    {"name": "herd-4", "species": "eland", "head": 60}
  ],
  "zones": [
    {
      "name": "West grazing block",
      "shape": {"polygon": [[304000, 30000], [315000, 28000], [318000, 38000], [312000, 45000], [305000, 42000]]}
    },
    {
      "name": "East grazing block",
      "shape": {"polygon": [[324000, 24000], [336000, 25000], [335000, 35000], [326000, 33000]]}
    },
    {
      "name": "New borehole",
      "shape": {"circle": {"center": [325000, 41000], "radius_meters": 3000}}
    }
  ]
}
