// The versions of the format. Both can be read, and only the latest is written.
pub type Version = v1 | v2
