matter,id,series
Tax audit 2026,INV-1043,
