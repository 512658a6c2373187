# Notes

## Open questions
- May a ranking have ties? The spec says "strictly prefer", but never mentions a tie. Rankings here have none, because with ties there may be no circle of exchanges between two peaceful arrangements.
- Does a container rank the lids that don't fit it? Here it doesn't, since they could never be its partner.
- What is a hint before there is peace? The spec only gives hints between peaceful arrangements. Until then, a hint here names one pair of the nearest peaceful arrangement.

## Rules that must always hold
1. Nothing has more than one partner.
2. A lid only ever sits on a container that it fits.
3. A lid and a container are reported as eloping when both strictly prefer each other to their present situation, and only then.
4. Every cupboard that I'm dealt can be won.
5. Any peaceful arrangement that meets the cook's demands wins, and nothing else does.
6. A hint's circle of exchanges never breaks the peace.
7. If I keep following the hints, I win.
