// The bytes of an input, a page or a restart point. Passing one on doesn't copy it.
pub type Blob = Frozen<List<u8>>
