# Dye lot recipe ledger

An HTTP service where colorists draft dye recipes and supervisors release them. SPEC.md describes it.
