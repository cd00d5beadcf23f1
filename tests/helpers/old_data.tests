// Plans and runs just as earlier versions of the package saved them. Never edit this data, since
// users still have the like of it.
import bytes { Bytes }
import codec

pub fn from_hex<T: Bytes<bytes.Anywhere> + Owned>(hex: Str) -> T {
  bytes.try_decode<T>(codec.from_hex(hex) else panic("it isn't hex")) else panic("it was refused")
}

// A plan for 2, 1 and 3 at "users" and 10 at "orders", with a count limit of 2. Its JSON is plain,
// and has the largest Int for the limit that was left out.
pub const two_destinations_json =
  `{"addresses":[{"destination":"users","id":2},{"destination":"users","id":1},`
    + `{"destination":"users","id":3},{"destination":"orders","id":10}],"queues":{`
    + `"users":{"limits":{"max_count":2,"max_size":9223372036854775807},"entries":[`
    + `[2,{"request":2,"size":1}],[1,{"request":1,"size":1}],[3,{"request":3,"size":1}]]},`
    + `"orders":{"limits":{"max_count":2,"max_size":9223372036854775807},"entries":[`
    + `[10,{"request":10,"size":1}]]}}}`

pub const two_destinations_hex =
  "82bea078c56445757365727382415fabed82ae7178ec1fffffffffffffff7f026602821837fc"
    + "fa020101821837fcfa010103821837fcfa0301466f726465727382415fabed82ae7178ec1fff"
    + "ffffffffffff7f02620a821837fcfa0a01a402d85d61d6024575736572730145757365727303"
    + "4575736572730a466f7264657273"

// A plan in the same form, for 1 at "shop", with a count limit of 2.
pub const one_request_limits = `"limits":{"max_count":2,"max_size":9223372036854775807},`

pub const one_request_json = `{"addresses":[{"destination":"shop","id":1}],"queues":{"shop":{`
  + one_request_limits
  + `"entries":[[1,{"request":1,"size":1}]]}}}`

// A run of 1 to 5 with 2 attempts. Its first call was rejected, and then only 1 was answered. Its
// JSON is plain, and it knows each half by its first id.
pub const two_halves_json = `{"plan":{"addresses":[{"destination":"shop","id":1},`
  + `{"destination":"shop","id":2},{"destination":"shop","id":3},{"destination":"shop","id":4},`
  + `{"destination":"shop","id":5}],"queues":{"shop":{"limits":{},`
  + `"entries":[[1,{"request":1,"size":1}],[2,{"request":2,"size":1}],[3,{"request":3,"size":1}],`
  + `[4,{"request":4,"size":1}],[5,{"request":5,"size":1}]]}}},`
  + `"attempts":2,"replies":[{"destination":"shop","id":1,"value":10}],`
  + `"progress":[[{"destination":"shop","id":2},`
  + `{"waiting":{"attempts_used":1,"half":{"first":1,"size":3}}}],[{"destination":"shop","id":3},`
  + `{"waiting":{"attempts_used":1,"half":{"first":1,"size":3}}}],[{"destination":"shop","id":4},`
  + `{"waiting":{"attempts_used":1,"half":{"first":4,"size":2}}}],[{"destination":"shop","id":5},`
  + `{"waiting":{"attempts_used":1,"half":{"first":4,"size":2}}}]]}`

pub const two_halves_hex =
  "84731b7523d9704e8502a103d85d949161d6010a4473686f7082bea078c5624473686f708241"
    + "5fabed82ae7178ec1fffffffffffffff7f1fffffffffffffff7f6a01821837fcfa0101028218"
    + "37fcfa020103821837fcfa030104821837fcfa040105821837fcfa0501a502d85d61d6014473"
    + "686f70024473686f70034473686f70044473686f70054473686f706882d85d61d6024473686f"
    + "70c172e8831a1ec56abaa682c090fcfa010301e082d85d61d6034473686f70c172e8831a1ec5"
    + "6abaa682c090fcfa010301e082d85d61d6044473686f70c172e8831a1ec56abaa682c090fcfa"
    + "040201e082d85d61d6054473686f70c172e8831a1ec56abaa682c090fcfa040201e0"

// A run in the same form, of 0 to 3, whose first call was rejected. The id of 0 is none.
pub const none_id_json = `{"plan":{"addresses":[{"destination":"shop"},`
  + `{"destination":"shop","id":1},{"destination":"shop","id":2},{"destination":"shop","id":3}],`
  + `"queues":{"shop":{"limits":{},"entries":[[null,{"request":0,"size":1}],`
  + `[1,{"request":1,"size":1}],[2,{"request":2,"size":1}],[3,{"request":3,"size":1}]]}}},`
  + `"attempts":2,"replies":[],"progress":[[{"destination":"shop"},`
  + `{"waiting":{"attempts_used":0,"half":{"size":2}}}],[{"destination":"shop","id":1},`
  + `{"waiting":{"attempts_used":0,"half":{"size":2}}}],[{"destination":"shop","id":2},`
  + `{"waiting":{"attempts_used":0,"half":{"first":2,"size":2}}}],[{"destination":"shop","id":3},`
  + `{"waiting":{"attempts_used":0,"half":{"first":2,"size":2}}}]]}`

pub const none_id_hex =
  "84731b7523d9704e85026082bea078c5624473686f7082415fabed82ae7178ec1fffffffffff"
    + "ffff7f1fffffffffffffff7f68e0821837fcfa000101821837fcfa010102821837fcfa020103"
    + "821837fcfa0301a402d85d61d6e04473686f70014473686f70024473686f70034473686f7068"
    + "82d85d61d6e04473686f70c172e8831a1ec56abaa682c090fcfae00200e082d85d61d6014473"
    + "686f70c172e8831a1ec56abaa682c090fcfae00200e082d85d61d6024473686f70c172e8831a"
    + "1ec56abaa682c090fcfa020200e082d85d61d6034473686f70c172e8831a1ec56abaa682c090"
    + "fcfa020200e0"

// A run of 1, 2, 3 with a count limit of 2 and 2 attempts. [1, 2] was rejected, and 3 was
// answered. Its JSON's parts are strings, in which a Map has its keys and values in turn.
pub const in_turn_json = `{"plan":{"addresses":"[{\"destination\":\"shop\",\"id\":1},`
  + `{\"destination\":\"shop\",\"id\":2},{\"destination\":\"shop\",\"id\":3}]",`
  + `"queues":"[\"shop\",{\"limits\":{\"max_count\":2},\"entries\":[[1,{\"request\":1,`
  + `\"size\":1}],[2,{\"request\":2,\"size\":1}],[3,{\"request\":3,\"size\":1}]]}]"},`
  + `"attempts":2,"replies":"[{\"destination\":\"shop\",\"id\":3,\"value\":30}]",`
  + `"progress":"[{\"destination\":\"shop\",\"id\":1},{\"pending\":{\"attempts_used\":0,`
  + `\"half\":{\"number\":0,\"size\":1}}},{\"destination\":\"shop\",\"id\":2},`
  + `{\"pending\":{\"attempts_used\":0,\"half\":{\"number\":1,\"size\":1}}}]"}`

pub const in_turn_hex =
  "84731b7523d9704e8502a103d85d949161d603181e4473686f7082bea078c5624473686f7082"
    + "415fabed82ae7178ec1fffffffffffffff7f026601821837fcfa010102821837fcfa02010382"
    + "1837fcfa0301a302d85d61d6014473686f70024473686f70034473686f706482d85d61d60144"
    + "73686f70c183e6831a1ec56abaa682766bfcfa000100e082d85d61d6024473686f70c183e683"
    + "1a1ec56abaa682766bfcfa010100e0"
