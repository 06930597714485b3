# Tablets from Nowhere

An HTTP service that runs a decipherment hunt. SPEC.md describes it.
