.village { max-width: 24rem; }
