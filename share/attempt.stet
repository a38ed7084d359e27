// After a lost reply, the page takes a call with the same arguments for another try at that one,
// and the server answers it without running it. So a change that can be reversed and made again
// needs an argument that differs the second time. If its mutation takes no revision, it takes one
// of these, which it has no need to read.
pub type Attempt = Text
