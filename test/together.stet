// Commits that are sent together stop where they would if they were sent one at a time.
import ./filling

fn main() { filling.commit_together("1G", drafts: 14) }
