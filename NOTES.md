# Notes

## Open questions
- **Are "those exact bytes" the whole file, or just the bytes that matched?** Taken as the whole
  file, by its SHA-256. So an exception also covers an identical copy, even under another name.
- **What is a "combination"?** Taken as several patterns that are all in one file, anywhere and in
  any order.
- **What does a file pass itself off as?** Taken as its name's last extension, since that decides
  what opens it. The sender's Content-Type is ignored, and never passed on to staff.

## Rules that must always hold
1. Nobody is served a file until it has been checked against the current rules.
2. Nobody is served a file that a rule catches, unless an officer has made an exception.
3. A forbidden pattern is found at its true offset, even when it straddles two pieces.
4. An exception covers only the named rule and those exact bytes.
5. When a rule catches a file, everyone who has already downloaded it is listed.
6. Every stored file is screened again after the rules change, even if the server crashes.
7. Only officers change the rules or the exceptions, and the public can only send files.
