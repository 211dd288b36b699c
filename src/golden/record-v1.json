{
  "folder": "/scripts",
  "move": {
    "first": "1773496800000000000",
    "last": "1773496800000000000"
  },
  "usual_mode": 420,
  "changes": [
    {
      "path": "a",
      "size": 1,
      "digest": "VZrq0IJk1XldOQlxjN0Fq9SVcuhP5VWQ7vMaiKCP3/0=",
      "before": {
        "date": "1773496800000000000",
        "mode": 420
      },
      "after": {
        "date": "1772719200000000000",
        "mode": 384
      },
      "evidence": [
        "date 2026-03-14 14:00:00 -> 2026-03-05 14:00:00",
        "  same contents as old/a (same path)",
        "mode 644 -> 600",
        "  from the same copy"
      ]
    },
    {
      "path": "b",
      "size": 1,
      "digest": "PiPoFgA5WUoziU9lZOGxNIu9egCI1CxKy3PurtWcAJ0=",
      "before": {
        "date": "1773496800000000000",
        "mode": 420
      },
      "after": {
        "date": "1773410400000000000",
        "mode": 420
      },
      "evidence": [
        "date 2026-03-14 14:00:00 -> 2026-03-13 14:00:00",
        "  same contents as copied/b (same path)",
        "  that's a copy date too, but no backup has an older one"
      ]
    }
  ]
}
