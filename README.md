# Boot Profile Migrator

An HTTP service that keeps a fleet's boot configs in Postgres, and upgrades each one step by step to the schema version that its machine asks for.
