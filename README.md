# Best Use of a Return

An HTTP service that routes returned goods to restocking, repair, the vendor or clearance. It keeps its data in Postgres. SPEC.md says what it's for.
