// The routes for customers, who don't sign in.
import error
import json { Json }
import server/http { Anyone, Request }
import server/saved_state
import server/verbs { Verbs }
import ./collection { ArticleId }
import ./results { Results, Wanted }
import ./state { read_published }
import ./suggestions { Suggestion }
import ./words { QueryText }

pub fn add_routes(edit router: http.Router<Text>) {
  // These routes can't reach a draft, since they can't reach the store any other way.
  claim never uses saved_state.Store except [read_published]

  router.read("GET /search", search)
  router.read("GET /suggest", suggest)
  router.read("GET /articles/:article", show_article)
}

fn search(_: Anyone, request: Request, wanted: Wanted) -> Results {
  read_published(request, published => results.search(published, wanted))
}

data Typed is http.Query { q: QueryText }
data Suggestions is Json { suggestions: List<Suggestion> }

fn suggest(_: Anyone, request: Request, typed: Typed) -> Suggestions {
  read_published(request, published => Suggestions {
    suggestions: suggestions.suggest(published, typed.q),
  })
}

data ArticleReply is Json { article: Text, title: Text, body: Text }

fn show_article(_: Anyone, request: Request, article: ArticleId) -> ArticleReply {
  read_published(request, published => {
    found = error.found(published.articles.get(article))
    ArticleReply { article, title: found.title, body: found.body }
  })
}
