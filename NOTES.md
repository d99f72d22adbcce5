# Notes

## Open questions
- **Is harvest really an average?** SPEC.md treats properties as averages by volume, so harvest is
  an average year. Half 2025 and half 2027 meets "2026 exactly", which isn't enough for a label that
  promises a single harvest.
- **Who may connect?** SPEC.md names no accounts, so there's no sign-in. Anyone who can reach the
  port can change tanks and release orders.

## Rules that must always hold
1. My recipe is in whole liters, and they add up to exactly what I ordered.
2. The blend of those whole liters is inside every range that I gave, with no tolerance.
3. Accepted recipes never take more than a tank holds.
4. I never get a smaller volume or a looser range unless I agreed to that very offer.
5. Oil is reserved only when I accept a recipe, and only once for each order.
6. Once I'm told that oil is reserved, it stays mine and stays the same oil, even after a crash.
