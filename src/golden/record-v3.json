{"folder": "/scripts", "move": {"stet_version": 2, "first": "1773500400000000000", "last": "1773500405000000000", "spans": [{"first": "1773500400000000000", "last": "1773500405000000000"}], "is_named": false, "further": []}, "usual_mode": 420, "shown_rights": 0, "changes": [
{"stet_version": 3, "path": "contracts/x", "size": 6, "digest": "JKJwmPA3NoJrWo/HOG/iHpH2KnEaSFwSemrCzRPJDBI=", "before": {"date": "1773500403000000000", "mode": 420}, "after": {"date": "1736604000000000000", "mode": 436}, "evidence": ["date 2026-03-14 15:00:03 -> 2025-01-11 14:00:00", "  same contents as old/contracts/x (same path, with 2 neighbors)", "mode 644 -> 664", "  from the same copy"], "has_copy_date": false, "lacks_mode": false, "is_mode_kept": false, "is_undone": false},
{"stet_version": 3, "path": "contracts/y", "size": 6, "digest": "0L+S24zuMiJOFY8rUVtLJ7K6D6YZ1yDPi05Qb8MOGF8=", "before": {"date": "1773500404000000000", "mode": 420}, "after": {"date": "1736690400000000000", "mode": 436}, "evidence": ["date 2026-03-14 15:00:04 -> 2025-01-12 14:00:00", "  same contents as old/contracts/y (same path, with 2 neighbors)", "mode 644 -> 664", "  from the same copy"], "has_copy_date": false, "lacks_mode": false, "is_mode_kept": false, "is_undone": false},
{"stet_version": 3, "path": "contracts/z", "size": 6, "digest": "qnHsHJbZSSOOHZ1lPYOAOeRc9HRWJEcW6+nngkmbBlE=", "before": {"date": "1773500405000000000", "mode": 420}, "after": {"date": "1736776800000000000", "mode": 436}, "evidence": ["date 2026-03-14 15:00:05 -> 2025-01-13 14:00:00", "  same contents as old/contracts/z (same path, with 2 neighbors)", "mode 644 -> 664", "  from the same copy"], "has_copy_date": false, "lacks_mode": false, "is_mode_kept": false, "is_undone": false},
{"stet_version": 3, "path": "ep1/a", "size": 6, "digest": "XT4YXQftxdEc8z7t6Rv0P3gEs02e8516c0K5nyc0pZ0=", "before": {"date": "1773500400000000000", "mode": 420}, "after": {"date": "1736344800000000000", "mode": 436}, "evidence": ["date 2026-03-14 15:00:00 -> 2025-01-08 14:00:00", "  same contents as old/ep1/a (same path, with 2 neighbors)", "mode 644 -> 664", "  from the same copy"], "has_copy_date": false, "lacks_mode": false, "is_mode_kept": false, "is_undone": false},
{"stet_version": 3, "path": "ep1/b", "size": 6, "digest": "BAGU1gEGbj1S0GhMpukb7FIY66cH3Lcr92QdNxBXdK4=", "before": {"date": "1773500401000000000", "mode": 420}, "after": {"date": "1736431200000000000", "mode": 436}, "evidence": ["date 2026-03-14 15:00:01 -> 2025-01-09 14:00:00", "  same contents as old/ep1/b (same path, with 2 neighbors)", "mode 644 -> 664", "  from the same copy"], "has_copy_date": false, "lacks_mode": false, "is_mode_kept": false, "is_undone": false},
{"stet_version": 3, "path": "ep1/c", "size": 6, "digest": "6/QE+YNdr0VNpYuJAG+HWumLlDPxHyW5YA+MBBeuogs=", "before": {"date": "1773500402000000000", "mode": 420}, "after": {"date": "1736517600000000000", "mode": 436}, "evidence": ["date 2026-03-14 15:00:02 -> 2025-01-10 14:00:00", "  same contents as old/ep1/c (same path, with 2 neighbors)", "mode 644 -> 664", "  from the same copy"], "has_copy_date": false, "lacks_mode": false, "is_mode_kept": false, "is_undone": false}
]}
