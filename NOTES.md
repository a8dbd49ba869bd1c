# Notes

## Open questions
- **Whose is the outage window?** In "unless it has an approved outage window", "it" may be the area or the change. We take it to be the area. A window lets any change cut off that area, and no other area.
- **What if a critical area is cut off already?** It can't "stay connected", so no change starts anywhere, even a distant one, until the area is back or has a window.
- **When is an area connected?** When any one of its switches has a working path to any working core switch. Equipment that is wired to just one switch has to be listed as an area of its own.
- **Which of two contradictory requests wins?** Neither. Both are held until one is withdrawn.

## Rules that must always hold
1. A change starts only if every critical area stays connected with all switches under change assumed dead, unless that area has an approved outage window.
2. A switch whose rollback isn't confirmed stays counted as down, even after a restart.
3. Undoing a batch restores exactly the previous settings.
4. A change is confirmed only after it has passed its test.
5. Contradictory requests are never combined, and a batch changes just what its requests ask for.
6. Each requester receives a result or a reason for waiting.
