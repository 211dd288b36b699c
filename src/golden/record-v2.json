{"folder": "/scripts", "move": {"first": "1773500400000000000", "last": "1773507603000000000", "batches": [{"first": "1773500400000000000", "last": "1773500402000000000"}, {"first": "1773507600000000000", "last": "1773507603000000000"}]}, "usual_mode": 420, "changes": [
{"stet_version": 2, "path": "d0", "size": 7, "digest": "B+ukzzgX9KMZW0qV3fM8jM4f0o6wRfb1VLlhQoN12U0=", "before": {"date": "1773507600000000000", "mode": 420}, "after": {"date": "1763301600000000000", "mode": 420}, "evidence": ["date 2026-03-14 17:00:00 -> 2025-11-16 14:00:00", "  same contents as old/d0 (same path, with 5 neighbors)", "mode kept: 644 looks deliberate, though old/d0 has 664"], "has_copy_date": false, "lacks_mode": false, "is_undone": false},
{"stet_version": 2, "path": "d1", "size": 7, "digest": "TH6rLJLaE5TodIxfb6Vr5TDlHfeC7nFnkOG++aooiWg=", "before": {"date": "1773507601000000000", "mode": 420}, "after": {"date": "1763215200000000000", "mode": 420}, "evidence": ["date 2026-03-14 17:00:01 -> 2025-11-15 14:00:00", "  same contents as old/d1 (same path, with 5 neighbors)", "mode kept: 644 looks deliberate, though old/d1 has 664"], "has_copy_date": false, "lacks_mode": false, "is_undone": false},
{"stet_version": 2, "path": "d2", "size": 7, "digest": "ev6Cu9cWYcrCOAn8FIjL1ChmBLyFrSxpR4c8lAY2JVo=", "before": {"date": "1773507602000000000", "mode": 420}, "after": {"date": "1763992800000000000", "mode": 420}, "evidence": ["date 2026-03-14 17:00:02 -> 2025-11-24 14:00:00", "  same contents as old/d2 (same path, with 5 neighbors)", "mode kept: 644 looks deliberate, though old/d2 has 664"], "has_copy_date": false, "lacks_mode": false, "is_undone": false},
{"stet_version": 2, "path": "s0", "size": 7, "digest": "kDPxBnU3mpmN7wc+A6PyGSwhUqmCTthiVXvg3XBvNqw=", "before": {"date": "1773500400000000000", "mode": 420}, "after": {"date": "1750341600000000000", "mode": 420}, "evidence": ["date 2026-03-14 15:00:00 -> 2025-06-19 14:00:00", "  same contents as old/s0 (same path, with 5 neighbors)", "mode kept: 644 looks deliberate, though old/s0 has 664"], "has_copy_date": false, "lacks_mode": false, "is_undone": false},
{"stet_version": 2, "path": "s1", "size": 7, "digest": "QwsFSz/jDAIO8eSfAfQUJuAsK0uurLBzxPl7kUNEb58=", "before": {"date": "1773500401000000000", "mode": 420}, "after": {"date": "1750255200000000000", "mode": 420}, "evidence": ["date 2026-03-14 15:00:01 -> 2025-06-18 14:00:00", "  same contents as old/s1 (same path, with 5 neighbors)", "mode kept: 644 looks deliberate, though old/s1 has 664"], "has_copy_date": false, "lacks_mode": false, "is_undone": false},
{"stet_version": 2, "path": "s2", "size": 7, "digest": "/HWPMsTyD0R/mGWwt3F1+Tb0cfcd2Me/dr2qRqZgQTI=", "before": {"date": "1773500402000000000", "mode": 438}, "after": {"date": "1751032800000000000", "mode": 436}, "evidence": ["date 2026-03-14 15:00:02 -> 2025-06-27 14:00:00", "  same contents as old/s2 (same path, with 5 neighbors)", "mode 666 -> 664", "  from the same copy"], "has_copy_date": false, "lacks_mode": false, "is_undone": false}
]}
