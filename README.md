# Sold Out Menu Notices

A broker that turns a kitchen's shortages into notices for menu screens. SPEC.md describes it.
