// The limits that take too long to reach in a test, which can start the server with smaller ones.
import server/attachments
import ./verdict { max_search_steps }

pub data Limits {
  search_steps: Size = max_search_steps,

  // Nothing is ever deleted, so this has to last a lab for years.
  quota: attachments.Options = attachments.Options {
    max_bytes_per_owner: 50 << 30,
    max_files_per_owner: 500_000,
  },
}
