// The routes for customers, who don't sign in.
import error
import json { Json }
import server/http { Anyone, Request }
import server/verbs { Verbs }
import ./collection { ArticleId }
import ./results { Results, Wanted }
import ./state { database }
import ./suggestions { Suggestion }
import ./words { QueryText }

pub fn add_routes(edit router: http.Router<Text>) {
  router.read("GET /search", search)
  router.read("GET /suggest", suggest)
  router.read("GET /articles/:article", show_article)
}

fn search(_: Anyone, request: Request, wanted: Wanted) -> Results {
  database.read(request, state => results.search(state.published, wanted))
}

data Typed is http.Query { q: QueryText }
data Suggestions is Json { suggestions: List<Suggestion> }

fn suggest(_: Anyone, request: Request, typed: Typed) -> Suggestions {
  database.read(request, state => Suggestions {
    suggestions: suggestions.suggest(state.published, typed.q),
  })
}

data ArticleReply is Json { article: Text, title: Text, body: Text }

fn show_article(_: Anyone, request: Request, article: ArticleId) -> ArticleReply {
  database.read(request, state => {
    found = error.found(state.published.articles.get(article))
    ArticleReply { article, title: found.title, body: found.body }
  })
}
