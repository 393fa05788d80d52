{"id":"one","shift":{"sorter":"Bench One","scale":"hundredths","started":"1970-01-01T00:00:00.000Z","parcels":[{"sorting":{"reference":"JWA-1","trays":[{"grade":{"color":"mixed","size":""},"sources":[]},{"grade":{"color":"mixed","size":""},"sources":[0]},{"grade":{"color":"mixed","size":""},"sources":[0]},{"grade":{"color":"mixed","size":""},"sources":[1]},{"grade":{"color":"mixed","size":""},"sources":[1]},{"grade":{"color":"mixed","size":""},"sources":[2,4]}]},"issued":{"stones":10,"weight":10.000,"scale":"hundredths"},"log":[[1,{"stones":2,"weight":2.000,"scale":"hundredths"}],[2,{"stones":8,"weight":8.000,"scale":"hundredths"}]]}],"stage":{"closed":"balanced"},"readings":[{"tray":{"parcel":0,"tray":3},"round":0,"weighing":{"stones":9,"weight":9.000,"scale":"hundredths"},"seal":"S1","at":"1970-01-01T00:00:00.000Z","by":"sorter"},{"tray":{"parcel":0,"tray":5},"round":0,"weighing":{"stones":1,"weight":1.000,"scale":"hundredths"},"seal":"S2","at":"1970-01-01T00:00:00.000Z","by":"sorter"}],"round":0,"suspected":[],"due":[],"changes":[]},"saves":["first"]}
