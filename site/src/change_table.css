.working { display: block }
