# Help Search Dress Rehearsal

An HTTP service that previews how drafted help articles, synonyms and pins would change search results, and refuses a release that buries an important answer.
