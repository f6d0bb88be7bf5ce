// The versions of the format. All can be read, and only the latest is written.
pub type Version = v1 | v2 | v3
