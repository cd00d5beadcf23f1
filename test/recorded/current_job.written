{"run":{"plan":{"addresses":"[{\"destination\":\"shop\",\"id\":1},{\"destination\":\"shop\",\"id\":2},{\"destination\":\"shop\",\"id\":3}]","queues":"{\"shop\":{\"limits\":{\"max_count\":2},\"entries\":[[1,{\"request\":1,\"size\":1}],[2,{\"request\":2,\"size\":1}],[3,{\"request\":3,\"size\":1}]]}}"},"attempts":2,"replies":"[{\"destination\":\"shop\",\"id\":3,\"value\":30}]","progress":"[[{\"destination\":\"shop\",\"id\":1},{\"pending\":{\"attempts_used\":0,\"half\":{\"number\":0,\"size\":1}}}],[{\"destination\":\"shop\",\"id\":2},{\"pending\":{\"attempts_used\":0,\"half\":{\"number\":1,\"size\":1}}}]]"}}
81076485731b7523c336d9704e8502a103d85d949161d603181e4473686f70e083c336bea078c5e0624473686f7082415fabed82ae7178ec1fffffffffffffff7f026601821837fcfa010102821837fcfa020103821837fcfa0301a302d85d61d6014473686f70024473686f70034473686f706482d85d61d6014473686f70c183e6831a1ec56abaa682766bfcfa000100e082d85d61d6024473686f70c183e6831a1ec56abaa682766bfcfa010100e0
