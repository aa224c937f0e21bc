# Notes

## Open questions about the spec
- **How are the branches reached?** The spec doesn't say. Each has a folder on one web file share,
  where the command puts letters and looks for a return. It sends no mail.
- **Who settles a dispute?** Only the branches concerned, by coming to agree. A majority settles
  nothing, and nor does silence. The editors overrule them only by changing the old edition's file.
- **Whom is an adopted person listed under?** The adoptive parent, who fixes their generation. The
  birth parent may be of any generation, and keeps a pointer to them.
- **What about a second adoption, an heir to two lines, or a child adopted from outside the clan?**
  The spec speaks only of adoption between branches, so an entry has one birth parent in the clan
  and at most one adoptive parent. Spouses and dates aren't recorded.

## Rules that must always hold
1. A person adopted between branches is one person, with both relationships kept.
2. Nobody becomes their own ancestor, by birth, by adoption or by any mix of the two.
3. Each child's generation is exactly one after that of the parent they're listed under.
4. A disputed link is never settled by which reply came first.
5. Nobody in the old edition is lost, and whatever is carried over from it is marked.
6. Each contradiction goes to the branches able to settle it, and a proof shows only what's settled.
7. A slow branch, a failure or a restart never holds up the others, loses a return or sends a letter
   twice.
