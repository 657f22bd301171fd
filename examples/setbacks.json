{
  "title": "An extra story at 5 Alder Street",
  "latitude": 51.5,
  "orientation": 12,
  "limit": { "hours": 120, "percent": 25 },
  "addition": {
    "corners": [[8, -8], [20, -8], [20, 0], [8, 0]],
    "base": 6,
    "eaves": 9.6,
    "lowest_eaves": 7,
    "roof": { "shape": "hip", "rise": 2 },
    "setbacks": [{ "wall": 3, "most": 3 }, { "wall": 4, "most": 3 }]
  },
  "buildings": [
    {
      "name": "3 Alder Street",
      "corners": [[-3, -8], [6, -8], [6, 0], [-3, 0]],
      "eaves": 5.4,
      "roof": { "shape": "gable", "rise": 2.8 }
    },
    {
      "name": "5 Alder Street",
      "corners": [[8, -8], [20, -8], [20, 0], [8, 0]],
      "eaves": 6
    },
    {
      "name": "7 Alder Street",
      "corners": [[23, 0], [23, -9], [30, -9], [30, 0]],
      "eaves": 6,
      "roof": { "shape": "gable", "rise": 3.5 }
    },
    {
      "name": "2 Alder Street",
      "corners": [[-7, 20], [3, 20], [3, 28], [-7, 28]],
      "eaves": 5.6,
      "roof": { "shape": "gable", "rise": 3 },
      "windows": [
        { "name": "Kitchen", "wall": 1, "left": 6.4, "sill": 1, "width": 2.2, "height": 1.3 },
        { "name": "Bedroom", "wall": 1, "left": 6.7, "sill": 3.5, "width": 1.6, "height": 1.3 }
      ]
    },
    {
      "name": "4 Alder Street",
      "corners": [[7, 28], [7, 19], [16, 19], [16, 28]],
      "eaves": 5.6,
      "roof": { "shape": "gable", "rise": 3.6 },
      "windows": [
        { "name": "Living room", "wall": 2, "left": 1, "sill": 0.8, "width": 2.8, "height": 1.6 },
        { "name": "Study", "wall": 2, "left": 5.8, "sill": 3.4, "width": 1.8, "height": 1.4 },
        { "name": "Attic", "wall": 2, "left": 3.9, "sill": 6.2, "width": 1.2, "height": 1.2 }
      ]
    },
    {
      "name": "The studio",
      "corners": [[22, 21], [29, 19], [30.5, 24.25], [23.5, 26.25]],
      "base": 0.4,
      "eaves": 3.8,
      "roof": { "shape": "shed", "rise": 1.4 },
      "windows": [
        { "name": "Workroom", "wall": 1, "left": 1.5, "sill": 1.3, "width": 4, "height": 1.8 }
      ]
    }
  ],
  "walls": [{ "from": [5, 13], "to": [5, 20], "top": 2.2 }]
}
