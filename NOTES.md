# Notes

## Open questions
SPEC.md leaves these open. Each has the answer that the program gives today.

- **Are the bands' rates final, or only proportions?** Proportions. The bands are marginal, as in an
  income tax, and what they give is scaled up or down to meet the target.
- **Who pays for hardship relief?** The other parishes, as far as their caps allow. A parish that has
  relief takes no part of what's redistributed, which would undo its relief.
- **What is an increase measured from?** Last year's contribution before relief, or one year's relief
  would last for ever. A parish that was asked for nothing has no limit on its increase, since any
  percentage would hold it at nothing. Its other caps still apply.
- **Can a parish be divided, or close with no successor?** No. It merges whole into one other, at the
  end of a year. A return for part of a year isn't scaled up.
- **What does the council compare?** Each parish with the others, and with its own last year.

## Rules that must always hold
1. The contributions and any declared shortfall add up to the target, to the cent.
2. No parish pays more than its cap, even after redistribution.
3. Collections passed on to other charities never count as income.
4. A missing return is estimated openly, and never taken as zero.
5. A shortfall is declared only when every parish that the bands charge is at its cap.
6. A merged parish's income counts once, for the parish that it's now part of.
7. Redistribution never takes back a parish's hardship relief.
