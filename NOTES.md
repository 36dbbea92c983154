# Notes

## Open questions
- **Should a run remember an upload that wasn't confirmed?** It doesn't, since the manifest may only
  hold confirmations. So if an entry arrives, its reply is lost and it's then edited, it's entered
  twice. A run that ends by itself warns of this, but one that's stopped can't, and a rerun may call
  such an entry "refused". A second file of attempts would let the edit be held back.
- **What is the contest's API?** SPEC.md gives none. An upload is a multipart POST to `CONTEST_URL`
  with an `Idempotency-Key` header, and any 2xx status confirms it, even one that comes before the
  whole file was sent. So a wrong address or a sign-in page that answers 200 is taken for a
  confirmation. If the contest confirms by a 303, or answers a repeat with 409, that entry is never
  recorded.
- **Is a confirmed entry that's edited afterward a new entry?** Its key changes, so the server would
  take it as a second one. It's reported and held back, since an upload can't be undone. Under
  another file name, it's sent as a new entry, even if a run has called that name "already
  confirmed".
- **Does a manifest belong to one entrant?** It's tied to `CONTEST_URL` alone, since a token may be
  renewed. With another person's token, the entries still count as confirmed.
- **Should an empty file, or a hidden one that has metadata, be reported?** An empty file is sent. A
  name such as `...and then.txt` is hidden, so it's ignored, and the run can exit with 0.

## What must always hold
1. An entry that the manifest marks as confirmed is never uploaded again.
2. An entry's key depends only on its file's bytes and its metadata, so a retry has the same key.
3. An entry is added to the manifest only after the server has confirmed it.
4. An entry with no title or no category is reported, and never sent.
5. Wherever a run is stopped, running it again finishes the job, and no unedited entry is
   entered twice.
6. A run never uploads faster than the limit that it was given.

## Other rules
- Hidden files are ignored. Anything else that isn't an entry or its metadata is reported, including
  a subfolder. A name that ends in `.json` is never an entry.
- A title or category that's null or only whitespace counts as missing. Metadata with an unknown or
  repeated name is reported and not sent, so a misspelled statement isn't dropped unnoticed.
- Entries go in order of name. Two with the same bytes and metadata are one entry, so once either is
  confirmed, the other isn't sent.
- An upload gets five attempts, which are made after no reply or a 408, 429, 500, 502, 503 or 504.
  They come before any later entry, and wait, without printing anything, as Retry-After asks,
  up to a day for each attempt.
- Each run counts its uploads from zero, so a quick rerun relies on the server's 429 to slow it.
- If the server can't be reached, redirects, or ends with 401, 404, 405, 429 or 503, the remaining
  entries are checked but not tried. After any other failure, the run goes on to the next entry.
- A 409 isn't a confirmation, and redirects aren't followed. A refused entry is tried by each run.
- A run won't start if the manifest is damaged or has records for another `CONTEST_URL`, or while
  another run has the folder.
- A run begins by saving the manifest, even if it's empty, and sends nothing if it can't. So the
  folder's parent has to be writable, and the manifest can't be a link. If a later save fails, the
  run stops.
- A link that leads out of the folder is reported and not sent. The folder itself may be named by a
  link, unless that link is somewhere inside the folder's parent.
- An entry is held in memory while it's sent, which takes about twice its size. One that doesn't fit
  ends the run.
