# Notes

## Open questions
- **Does a protected search that's already failing block a release?** SPEC.md refuses a release in which a search *loses* its answer, so no. Only an answer that's in its top positions today can be lost. The preview shows the others as `still_missing`. Otherwise one search that awaits its article would stop every release.
- **May an editor lift a protection?** SPEC.md gives the list to support leads, so no, and a refusal has no override. One person may be given both roles.

## Rules that always hold
1. Nothing in a draft changes what customers see: no result, score, suggestion or article.
2. No release takes a protected search's expected article out of its required top positions.
3. The order that I previewed is the order that customers get after the release, ties included.
4. Every rise or fall in a preview comes with the words, or the pin, responsible for it.
5. Only writers draft, only support leads keep the common searches, and only editors release.
6. A release goes out whole or not at all, and doesn't silently undo another.
