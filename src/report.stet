// What a trial shows to those who review it.
import json { Json }
import ./access { Role }
import ./cause { Cause, bears_on }
import ./query { holds }
import ./syntax
import ./trial { ArticleTrial, Trial }

// `gained` and `lost` are articles' ids, and `reader` is a member's.
pub data SearchReport {
  id: Text,
  reader: Text?,
  name: Text,
  before: Text,
  after: Text,
  gained: List<Text>,
  lost: List<Text>,
  because: List<Cause>,
}

pub SearchReport is Json { writes_null = true }

pub fn of_search(trial: Trial, position: Size, viewer: Role) -> SearchReport {
  require position < trial.searches.size
  spec tried = trial.searches[position]
  claim result.id == tried.id and result.name == tried.before.name
  claim if viewer is :owner { result.reader == tried.before.reader } else { result.reader is none }
  claim result.before == syntax.write(tried.before.query)
    and result.after == syntax.write(tried.query)
  claim every id: Text {
    result.gained.has(id) == any article in trial.articles {
      article.id == id
        and holds(tried.query, article.tags)
        and not holds(tried.before.query, article.before.tags)
    }
  }

  claim every id: Text {
    result.lost.has(id) == any article in trial.articles {
      article.id == id
        and holds(tried.before.query, article.before.tags)
        and not holds(tried.query, article.tags)
    }
  }

  claim every cause: Cause {
    result.because.has(cause)
      == (trial.causes.all.has(cause) and bears_on(cause, tried.before.query, tried.query))
  }

  search = trial.searches[position]
  SearchReport {
    id: search.id,
    reader: if viewer is :owner { search.before.reader } else { none },
    name: search.before.name,
    before: syntax.write(search.before.query),
    after: syntax.write(search.query),
    gained: search.gained.list().map(at => trial.articles[at].id),
    lost: search.lost.list().map(at => trial.articles[at].id),
    because: cause.pick(
      trial.causes.all,
      trial.causes.of_search(search.before.query, search.query),
    ),
  }
}

// `unplaced` has the split tags of which the article has neither half.
pub data ArticleReport is Json {
  id: Text,
  title: Text,
  before: List<Text>,
  after: List<Text>,
  unplaced: List<Text>,
}

pub fn of_article(article: ArticleTrial) -> ArticleReport {
  claim result.id == article.id and result.title == article.before.title
  claim every tag: Text {
    result.before.has(tag) == article.before.tags.has(tag)
      and result.after.has(tag) == article.tags.has(tag)
      and result.unplaced.has(tag) == article.unplaced.has(tag)
  }

  ArticleReport {
    id: article.id,
    title: article.before.title,
    before: article.before.tags.keys().sorted(),
    after: article.tags.keys().sorted(),
    unplaced: article.unplaced.sorted(),
  }
}

pub data Totals is Json { retagged: Int, unplaced: Int, rewritten: Int, affected: Int }

pub fn totals(trial: Trial) -> Totals {
  Totals {
    retagged: trial.articles.count(article => article.is_retagged()),
    unplaced: trial.articles.count(article => article.is_unplaced()),
    rewritten: trial.searches.count(search => search.is_rewritten()),
    affected: trial.searches.count(search => search.is_affected()),
  }
}
