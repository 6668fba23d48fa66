# Relink the Missing Footage

An HTTP service that reconnects a film edit to moved and renamed clips. SPEC.md describes it.
