{
  "room": {"width": 5000, "depth": 4000},
  "items": [
    {"name": "Camera 1", "kind": {"camera": 28}, "at": {"x": 2500, "y": 3800}, "heading": 0},
    {"name": "Camera 2", "kind": {"camera": 85}, "at": {"x": 4000, "y": 2700}, "heading": 299},
    {"name": "Camera 3", "kind": {"camera": 85}, "at": {"x": 500, "y": 700}, "heading": 107},
    {"name": "Ann", "kind": "speaker", "at": {"x": 1800, "y": 1500}, "heading": 90},
    {"name": "Ben", "kind": "speaker", "at": {"x": 3200, "y": 1500}, "heading": 270},
    {"name": "Lamp 1", "kind": "lamp", "at": {"x": 3300, "y": 3200}, "heading": 315},
    {"name": "Stand 1", "kind": "stand", "at": {"x": 400, "y": 3500}, "heading": 0},
    {"name": "Mirror 1", "kind": {"mirror": 1000}, "at": {"x": 2700, "y": 0}, "heading": 180},
    {"name": "Wall 1", "kind": {"wall": 1200}, "at": {"x": 600, "y": 2900}, "heading": 0}
  ]
}
