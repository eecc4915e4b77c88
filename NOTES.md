# Notes

## Open questions
- **Can two households swap homes on each other's proceeds?** Proceeds count as confirmed funds only
  once their sale has closed. So a circle in which every buyer needs them has no first step, and is
  postponed. One netted settlement would close it, but the spec describes none.
- **Can a household sell or buy two homes?** The spec speaks of "its sale" and "its purchase", so a
  second one is refused as bad input. List a builder or an estate once for each home.
- **What if a purchase fails after the household's sale has closed?** Closings are separate and
  irreversible, so being ready can't rule that out. The report names the household that has no home.
- **What if a closing's status is never learned?** It is neither completed nor postponed, and is
  reported as unresolved.

## Rules that must always hold
1. No purchase is instructed unless confirmed funds cover it to the cent, and no cent is spent twice.
2. My sale isn't instructed until my purchase is ready, unless I've agreed to a gap.
3. After an uncertain closing, nothing that depends on it proceeds until its status is known.
4. No sale is instructed on a signature, an approval or figures that expire before it should close.
5. No sale is instructed again while an earlier instruction for it may have taken effect.
6. A stall holds up only the sales that depend on it.
7. Every sale is accounted for at the end, and every postponement names its original cause.
