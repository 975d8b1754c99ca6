«ÁÆRƒ—¶’bGsweaterxDyarnLyarn/1/gaugeLyarn/2/gaugeEfrontbDbackDEfirstDlastFrepeatDease.Fbust/1\Fbust/2ÀFbust/3ÎFbust/4Joverride/2Ð