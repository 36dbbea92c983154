# Notes

## Open questions
- **What is the contest's API?** SPEC.md gives none. An upload is a multipart POST to `CONTEST_URL`
  with an `Idempotency-Key` header, and any 2xx status confirms it. A wrong address that answers 200
  to everything would therefore be taken for a confirmation.
- **Is a confirmed entry that's edited afterward a new entry?** Its key changes, so the server would
  take it as a second one. It's reported and held back, since an upload can't be undone. Under
  another file name, it's sent as a new entry.

## What must always hold
1. An entry that the manifest marks as confirmed is never uploaded again.
2. An entry's key depends only on its file's bytes and its metadata, so a retry has the same key.
3. An entry is added to the manifest only after the server has confirmed it.
4. An entry with no title or no category is reported, and never sent.
5. Wherever a run is stopped, running it again finishes the job, and nothing is entered twice.
6. A run never uploads faster than the limit that it was given.
