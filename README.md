# Keys to the Catalog

A catalog service whose editing keys are scoped by product attributes. SPEC.md describes it.
