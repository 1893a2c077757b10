# thinsaves

Thins a folder of automatic saves by what changed in them. SPEC.md describes it.
