{
  "grid": {"west": 420000, "south": 7200000, "cell_meters": 1000, "columns": 30, "rows": 20},
  "links": [
    {"name": "oulu-1", "from": {"x": 427900, "y": 7210400}, "to": {"x": 433200, "y": 7213100}, "a": 0.1286, "b": 1.0214},
    {"name": "oulu-2", "from": {"x": 429500, "y": 7214800}, "to": {"x": 431700, "y": 7208300}, "a": 0.1286, "b": 1.0214},
    {"name": "oulu-3", "from": {"x": 433200, "y": 7213100}, "to": {"x": 435000, "y": 7210900}, "a": 0.4001, "b": 0.8816, "wet_antenna_db": 1}
  ]
}
