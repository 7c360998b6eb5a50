08:15 PARIS      4
08:22 BRUSSELS   7
08:40 ZÜRICH     2
---
08:22 BRUSSELS   7
08:40 ZÜRICH     2
08:55 MILANO     9
---
08:40 ZÜRICH     2
08:55 MILANO     9
09:05 AMSTERDAM  4
---
08:55 MILANO     9
09:05 AMSTERDAM  4
09:18 BERLIN     1
---
09:05 AMSTERDAM  4
09:18 BERLIN     1
09:30 WIEN       7
---
09:18 BERLIN     1
09:30 WIEN       7
09:47 MARSEILLE  3
