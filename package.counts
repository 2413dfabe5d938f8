@./core/entries
=Entries_add_fill#86ee1118 7023d06c 1048576 5b5780
=Entries_age#161870ae f441231f 134217728 762880
=Entries_current_marks#0e23053c 555d85e0 67108864 a18280
=Entries_early_capacity#56dec6b1 00000000 16384 000080
=Entries_free_write#9d9b0a3a e929a47e 2097152 af20804f3980585b01000080
=Entries_last_retired#9eca309a ec1686d0 2097152 451480
=Entries_make_way_for#3685ab94 c0f5aab2 131072 1a4680585b76106480000080
=Entries_marks#8d511c9f 9d72fee7 134217728 ea9380
=Entries_move_fill#58f58271 5314e9dd 131072 ece280
=Entries_move_write#47682ca7 8594fde1 32768 10dd80000001217b80d8a38015d780254780000001000001e1c601c6d401c90c0100000117bd0115d70161aa01000001000001000001
=Entries_place_of#58a9f8c5 ec1686d0 268435456 451480
=Entries_redirect#119cd7f9 e861adcd 32768 0001801b748010dd8040390166a480000280000101000180000280000101000180abc380bb3401abc38040390166a480000280000101000180000280000101000180000080
=Entries_renewed#a5bf9d88 cd2dc216 2097152 12168000007b2a327f
=Entries_retire_all#fca7a5b6 4f99c18e 16384 2a3280
=Entries_search#c3cccaa3 b1043b6e 1048576 af2080f58f011b7401514c01000001182f80585b7f1b7480909d80af207ecad97d00007a25c17c00007e00007d
=Entries_set_slot#7d1c21fb 2a94fd9f 1048576 af2080c93b80cfce01000080
=Entries_slot#d41fa1a2 63d81c2d 8388608 1b7480000080901001
=Entries_stamp_at#13e068ab 2e635716 134217728 04ba80
=Entries_unchain#e98b8dba 9cc41330 2097152 93a0801b7482909d824d8981cb108010dd80c93b7b66a47f00028000017b00017f00028000017b00017f000180a72d7cc6418110dd80779b7bb08180
=has_all#ac0794ea c3c00b0b 67108864 c67e80
@./core/journal
=Journal_await_next_pass#0f980bcc bda99684 16384 53c280
=Journal_end_of#c95caf5a beeef89c 33554432 9dd580
=Journal_fill#328a6e5e 245f821b 1048576 10dd803e807543af7528f180a3b87e00017700018010dd80000101000180909d803e8072585b6e2a3280
=Journal_fill_age#0b5bd302 4f99c18e 134217728 2a3280
=Journal_is_fill_in_effect#23c67780 6112500c 131072 ace28000018000017810dd808d2680d5897f00007c000078
=Journal_is_renewing#169c2b14 580693b2 2097152 c7c680
=Journal_list_between#7f5514d6 b80de420 131072 000480585b7c585b7f585b6b000080000001
=Journal_list_by_blocks#026be56c 9f1b81e8 64 b176801b74934ec7931b74a3af20a3aef0a39944a38d9ca3000001000001bb34a344e7931b749349ce01121601000101e5c301000201000101000101000201000101000101aef0019944018d9c01000001000001000001bb34010001931b749e49479e928c9e00019ee5c30100029e988c9e00010100029e00019e000101bb349e00000100000154c893bb3493000080
=Journal_list_by_runs#8594d471 065051fb 65536 56fa801b7492af2092551992aef08a402b8a00018916cc87000001ba3f92000192bb349244e7801b748049ce01121601000101e5c301000201000101000101000201000101000101551901aef001402b0100010116cc01000001ba3f01000101000001bb3401000080
=Journal_list_every_write#caacff62 c07e67a4 32768 56fa801b7494af20949e0e94bb349444e7801b748049ce01121601000101e5c3010002010001010001010002010001010001019e0e01000001bb3401000080
=Journal_rank#ea9de483 9701ff83 67108864 696b80
=Journal_reconsider_pass#35195c1e eea1debf 1024 12878029df011b74804f9d7f91327f00000129df7d000180000280000074e4d880103080000080
=Journal_renew_fill#e227e1e9 f2e3e978 131072 3e80803b237f8d267c585b0100017c000080
=Journal_renew_if_due#06219935 a1c75ece 1048576 3e8080909d7f585b7b3e807f1b7401c6410100017f000280585b7f3e808000027f585b7f00028055e27f000080
=Journal_renew_one#52e01757 e26cf308 2097152 ef6580000160cb1080ca1878aef080000101fe2880000280630e74585b80000180000080
=Journal_renew_some#0f449a60 02285912 262144 def7801b7486c6418610dd80585b66000080
=Journal_retire_all#612d10e5 05b239f3 16384 396880
=Journal_samples_in_effect#3ac0c53f af977e2e 1024 0001801b748ab6858a000181fe288a00028a585b86c3c78a000080
=Journal_skip_some_hidden#70ca56fd cc3231c6 1048576 0001801b748310dd8300017b10dd83aef083000177fe288300028300007feddc8200007c
=Journal_write_with_care#b30e32bc 27837a18 524288 1216805fc35e1b745e10dd5e00005e10dd8009c780abc380af2079000179e5c301000279000179000101000279000179000101000079000001af2080bae180585b7c6d6580d25a011b7480585b7f000080
=Journal_written_cells#927f4050 67222002 65536 d0a18010307fc8ae80
=quick_read_limit#427f8f7c 97c7b01f 16384 9da580
=worth_renewing_at#698cf242 b397f1f6 16384 393080
@./core/shape
=Shape_cell_slot#7f1e5360 0daa4a8f 134217728 1e6880
=Shape_column_area#e2b60348 ffb82307 33554432 188680
=Shape_has_cell#3c87c282 07cb36d9 134217728 cb10801b7480cb1080c7c680000062000064
=Shape_is_row#acd7ba96 81c38980 1048576 cb1080b78280000001
=Shape_position#4f17155e 3e5da099 67108864 fd6380
=Shape_row_area#1042395f ddb0f0f7 33554432 f9e580
@./core/sweep
=Sweep_can_retire#b0280795 5585e05b 32768 fc9880
=Sweep_is_due#d3d91e06 52745bae 2097152 437c80
=Sweep_retire#cdb41a36 129e337c 16384 345080bb3401000080
@./refill
=Table_columns#1880c8d7 00000000 262144 000080
=Table_fill#ee6c3281 4f99c18e 16384 2a3280
=Table_fill_column#53240d70 62aef67a 262144 30fd80
=Table_fill_row#c7a322ef 62aef67a 524288 30fd80
=Table_has_cell#cf591860 4f99c18e 134217728 2a3280
=Table_rows#77babf48 00000000 524288 000080
=Table_written#9c576e31 4f99c18e 65536 2a3280
