// Like test/together.stet, on a larger server.
import ../test/filling

fn main() { filling.commit_together("2G", drafts: 34) }
