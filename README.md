# Package Repository Promotion Gate

An HTTP service on Postgres that promotes packages from testing to stable, as SPEC.md describes.
