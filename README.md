# Nobody Here but Shadows

A sprite maker for children whose shadows pass for village things. SPEC.md describes it.
