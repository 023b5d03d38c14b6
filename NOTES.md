# Notes

## Open questions
- **Which shoe?** SPEC.md gives no patterns. One cap-toe derby is built in, in EU sizes 35 to 46. Its shapes, grades and stretch tolerances are guesses, which the factory should check.
- **Is a scar a blemish that a hidden edge may take?** Here it is. Damage that no part may take is painted as a hole.
- **What if a piece lies across two areas that stretch differently?** It has to be within its tolerance of both. Leather whose stretch isn't marked takes no piece.
- **Should the screen be in Vietnamese?** It's in English, as SPEC.md is.

## Rules that must always hold
1. Pieces never overlap.
2. Every part of a piece lies on leather of its required grade or better, even after the hide is repainted.
3. A piece turned beyond its stretch tolerance is refused.
4. A piece that breaks none of those rules is never refused.
5. A pair counts only when all its left and right pieces exist in one size.
6. The piece that's said to hold back another pair really is missing from that pair.
7. A saved layout opens as it was left, with its true yield, and saving never destroys somebody else's work.
