// The results that a site has published.
//
// The sites can't agree on anything during an outage, so they don't try to. Only the readers' own
// site may publish a result, and it publishes the first copy that it gets.
import ./chain { ChainId, Site }
import ./units { Minutes }

pub data Publication { chain: ChainId, at: Minutes, computed_at: Site }

pub type Ledger {
  pub readonly site: Site,
  pub readonly readers: List<Site>,  // indexed by ChainId
  pub readonly entries: List<Publication> = [],
  by_chain: Map<ChainId, Publication> = Map(),  // a season has too many entries to search
}
  claim every id: ChainId { @entries.count(entry => entry.chain == id) <= 1 }
  claim every entry in @entries { @readers.get(entry.chain) == @site }
  claim every entry in @entries { @by_chain.get(entry.chain) == entry }
  claim every id, entry in @by_chain { entry.chain == id and @entries.has(entry) }

pub fn Ledger.new(site: Site, take readers: List<Site>) -> Ledger { Ledger { site, readers } }

pub fn Ledger.has(self, id: ChainId) -> Bool {
  claim result == (@entries.count(entry => entry.chain == id) > 0)

  @by_chain.has(id)
}

pub fn Ledger.entry_for(self, id: ChainId) -> Publication? { @by_chain.get(id) }

// Returns whether this copy was published.
pub fn Ledger.offer(edit self, offered: Publication) -> Bool {
  claim result == (@readers[offered.chain] == @site and not (old self).has(offered.chain))
  claim @entries == if result { old @entries + [offered] } else { old @entries }

  if @readers[offered.chain] != @site or @has(offered.chain) { return false }
  @entries.push(offered)
  @by_chain[offered.chain] = offered
  true
}

// Whatever each site has been offered, the two have published at most one result between them.
pub proof fn one_result_in_all(south: Ledger, north: Ledger, id: ChainId) {
  require south.site != north.site, south.readers == north.readers
  claim (south.entries + north.entries).count(entry => entry.chain == id) <= 1
}
