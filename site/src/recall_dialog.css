.price small { display: block }
